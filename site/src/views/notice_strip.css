.notice-strip { position: relative; z-index: 1; }

/* It looks like a toast, but is slim enough to fit on the lake. */
.toast {
  position: absolute;
  inset: 2px 0.25rem auto;
  gap: 0;
  width: fit-content;
  min-height: 2.5rem;
  margin: 0 auto;
  padding: 0 0 0 0.75rem;
  border-color: #ffe9a873;
  font-size: clamp(0.85rem, 2vw, 1rem);
  line-height: 1.2;
}

.toast button { flex: none; align-self: stretch; display: grid; place-content: center; width: 2.25rem; min-height: 0; color: var(--muted-foreground); }

/* When the lake has been scrolled away, the foot of the window is below the tray. */
.toast.adrift { position: fixed; inset: auto 0.75rem 0.75rem; }

/* A phone that's held sideways, as in style.css. */
@media (width >= 35rem) and (height < 32rem) {
  .toast { min-height: 2.1rem; padding-left: 0.5rem; font-size: 0.8rem; }
  .toast button { width: 1.75rem; }
}
