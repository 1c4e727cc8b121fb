.notice-strip { position: relative; z-index: 1; }

/* It looks like a toast, but is slim enough to fit on the lake. */
.notice {
  position: absolute;
  inset: 2px 0.25rem auto;
  display: flex;
  align-items: center;
  width: fit-content;
  min-height: 2.5rem;
  margin: 0 auto;
  padding: 0 0 0 0.75rem;
  border: 1px solid var(--straw-faint);
  border-radius: calc(var(--radius) + 4px);
  background: var(--popover);
  box-shadow: var(--shadow-md);
  font-size: clamp(0.85rem, 2vw, 1rem);
  line-height: 1.2;
  animation: rise 0.2s ease-out;
}

@keyframes rise { from { opacity: 0.4; translate: 0 0.4rem; } }

.notice span { flex: 1; }
.notice button { flex: none; align-self: stretch; display: grid; place-content: center; width: 2.25rem; min-height: 0; color: var(--muted-foreground); }

/* When the lake has been scrolled away, the foot of the window is below the tray. */
.notice.adrift { position: fixed; inset: auto 0.75rem 0.75rem; }
