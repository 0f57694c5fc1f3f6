.plate-row { display: flex; align-items: center; gap: 1.25rem; }
.plate-row label { margin: 0; }

.plate {
  display: grid;
  width: 6.5rem;
  aspect-ratio: 1;
  padding: 1rem;
  border: 2px solid #8a6543;
  border-radius: 50%;
  background-image: radial-gradient(circle at 28% 20%, #fff6, transparent 50%);
  box-shadow: 0 4px 8px #0003, inset 0 -2px 4px #0002;
}
.plate::after { content: ""; border-radius: 50%; box-shadow: inset 2px 4px 7px #0003, 1px 1px 1px #fff7; }

.surfaces { display: grid; grid-template-columns: 1fr 1fr; gap: 0.35rem; }
