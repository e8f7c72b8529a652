.waiting { --gap: 0.5rem }
dl { display: grid; grid-template-columns: auto 1fr; align-items: baseline; gap: 0.25rem 1rem; margin: 0 }
dd { margin: 0; overflow-wrap: anywhere }
