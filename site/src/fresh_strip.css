fieldset { display: grid; gap: 0; margin: 1rem 0 0; padding: 0; border: 0 }
legend { margin-bottom: 0.3rem; padding: 0; font-size: 1.05rem; font-weight: 700 }

label {
  margin: 0;
  padding-block: 0.45rem;
  border-top: 1px solid var(--rule);
  font: inherit;
  cursor: pointer;
}
