.settings, form, .bleed {
  display: flex;
  flex-flow: row wrap;
  gap: 0.5rem;
  align-items: end;
  margin: 0;
}

.settings { column-gap: 1rem; justify-content: space-between; }
label { font-weight: 400; }
label:not(.choice) { width: 5.5rem; }
label:not(.choice) input { width: 100%; min-width: 0; }
.choice { align-self: end; align-items: center; min-height: 2rem; }
.alert { margin: 0; }
form > button { align-self: end; }

@media (width < 520px) {
  .segmented { display: flex; width: 100%; }
  .segmented > button { flex: 1; padding-inline: 0; }
}
