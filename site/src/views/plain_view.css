.stage {
  position: relative;
  container-type: inline-size;
  overflow: hidden;
  border-radius: 14px;
  box-shadow: 0 2px 12px rgb(70 45 10 / 0.25);
}

canvas { display: block; width: 100%; aspect-ratio: 3 / 2; }
