.year-mark {
  display: grid;
  place-items: center;
  width: 2rem;
  height: 2rem;
  margin-block: -0.25rem;
  border-radius: 8px;
  font-size: 1rem;
}
.year-mark:hover { background: var(--well); }
.this-year { box-shadow: inset 0 0 0 1.5px var(--foreground); }
