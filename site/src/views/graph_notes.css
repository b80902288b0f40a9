.level, .milestone, .side, .band, .post, .note, .angle, .joint, .yardstick {
  position: absolute;
  font-size: 0.8rem;
  line-height: 1;
  white-space: nowrap;
  pointer-events: none;
}

.yardstick { left: 0; right: 0; }
.yardstick div { width: 1ch; }

.level { left: 0; right: 0; border-top: 1px dotted var(--rule); color: var(--muted-foreground); }
.level.axis { border-top: 1px solid var(--corner); }
.level span { position: absolute; right: calc(100% + 0.6rem); translate: 0 -50%; }
.milestone { top: calc(100% + 0.3rem); translate: -50%; color: var(--muted-foreground); }

.side { right: calc(100% + 0.6rem); color: var(--tone); font-weight: 600; text-align: right; }
.side.left { top: -0.4rem; }
.side.right { bottom: -0.2rem; }

.band { top: 0; bottom: 0; min-width: 3px; background: color-mix(in srgb, var(--tone) 17%, transparent); }
.post { top: 0; bottom: 0; margin-left: -1px; border-left: 2px solid var(--tone); }

/* A label slides along its post as it nears an edge, so it's never cut off. */
.note {
  top: 0;
  z-index: 1;
  translate: calc(-1 * var(--x));
  padding: 0.22rem 0.4rem;
  border-radius: 4px;
  background: var(--tone);
  color: var(--paper);
  font-weight: 600;
}

.note.second { top: 1.4rem; }
.note.low { top: auto; bottom: 0; }

/* A post or a line that passes through a label goes behind it. */
.angle { z-index: 1; translate: -50% 8px; padding: 1px; border-radius: 3px; background: var(--paper); color: var(--corner); }

.joint { display: flex; translate: -50% -50%; }
