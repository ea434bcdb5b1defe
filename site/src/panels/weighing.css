.weighing { width: min(42rem, 94vw); max-width: none; background: var(--paper); text-align: center; }
h2 { margin: 0; font-size: 1.6rem; outline: none; }
p { max-width: 30rem; margin: 0.4rem auto 0; }

ul { display: grid; grid-template-columns: repeat(4, 1fr); gap: 1rem 0.5rem; margin: 1.2rem 0 0.8rem; padding: 0; }
li { display: grid; justify-items: center; gap: 0.25rem; margin: 0; }
li button { margin-top: 0.5rem; }
.grams { font: 700 1.6rem/1 var(--font-heading); }

svg { width: 7rem; }
.wire { fill: none; stroke: #857c74; stroke-width: 1.6; }
.barrel { fill: #ddd6c8; stroke: #857c74; }
.load { animation: settle 0.9s cubic-bezier(0.3, 1.9, 0.5, 0.8); }

@keyframes settle {
  from { transform: translateY(-8px); }
}

@media (max-width: 38rem) {
  ul { grid-template-columns: 1fr 1fr; }
  svg { width: 3.6rem; }
}
