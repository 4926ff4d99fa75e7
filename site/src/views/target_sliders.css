section.sliders {
  display: grid;
  grid-template-columns: repeat(auto-fit, minmax(9rem, 1fr));
  gap: 0.5rem 1.5rem;
}
label { margin: 0; }
input { width: 100%; }
