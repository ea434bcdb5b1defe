.gates { display: grid; grid-template-columns: repeat(5, minmax(0, 1fr)); gap: 0.9rem 0.4rem; }

button {
  position: relative;
  display: grid;
  justify-content: stretch;
  gap: 0.2em;
  padding: 0.85em 0.6em 0.6em;
  border-radius: 9px;
  background: #443a37;
  color: #f3ecdc;
  font-size: 1.46cqw;
  line-height: 1.15;
  text-align: center;
  transition: background 0.2s, translate 0.2s;
}

button:hover { translate: 0 -2px; }
button[aria-pressed="true"] { background: #fbf5e6; color: #26211f; box-shadow: 0 3px 10px #0005; }

strong { font: 700 1.2em/1.1 var(--font-heading); }
.about { display: grid; }
.character { font-size: 0.92em; opacity: 0.75; }

.state {
  position: absolute;
  top: -0.8em;
  left: 50%;
  translate: -50%;
  padding: 0.2em 0.8em;
  border-radius: 1em;
  background: #6b5e58;
  color: white;
  font-size: 0.85em;
  font-weight: 600;
  white-space: nowrap;
}

[aria-pressed="true"] .state { background: #38762a; }
button.worn .state { background: #cf2f1d; }

.meter { height: 5px; border-radius: 3px; background: #8885; }
.meter span { display: block; height: 100%; border-radius: 3px; background: #7fb548; transition: width 0.3s; }

@media (max-width: 46rem) {
  .gates { grid-template-columns: repeat(6, 1fr); margin-top: 0.5rem; }
  button { grid-column: span 2; font-size: 0.78rem; }
  button:nth-child(n + 4) { grid-column: span 3; }
}
