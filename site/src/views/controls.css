.slider {
  display: flex;
  flex-wrap: wrap;
  gap: 0 0.5rem;
  justify-content: space-between;
  font-weight: 400;
}

.slider b { font-variant-numeric: tabular-nums; }
.slider input { width: 100%; }
