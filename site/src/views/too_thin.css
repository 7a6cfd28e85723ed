.flag.lost { background: var(--thin); color: white; }
.hatched { border: 1px dashed var(--thin); }
.hatched .hatch-sample { width: 0.75rem; height: 0.75rem; }

.hatch-sample {
  flex: none;
  width: 1rem;
  height: 1rem;
  border-radius: 3px;
  forced-color-adjust: none;
  background: repeating-linear-gradient(var(--thin) 0 3px, white 3px 4.5px);
}
