.postcard {
  --skyline-height: 10rem;
  position: relative;
  overflow: hidden;
  border-radius: 0.6rem;
  background: linear-gradient(var(--deep-blue), var(--dusk));
}

.needle { position: absolute; inset-block: 0; width: 2px; background: white; box-shadow: 0 0 10px 2px white; }
