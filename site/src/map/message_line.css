/* There's room for a usual message whether or not there is one, so that nothing jumps. */
.message-line { font-size: 0.9rem; line-height: 1.25; border-top: 1px solid var(--border) }
.message, .hint { display: flex; align-items: center; min-height: 38px; padding-inline: 14px 8px }
p { flex: 1; margin: 0 }

/* A window may be too short for both the map and this line. */
.message-line:has(.message) { position: sticky; bottom: 0; z-index: 1 }

.message {
  --tone: var(--primary);
  gap: 6px;
  box-shadow: inset 4px 0 var(--tone);
  background: color-mix(in oklab, var(--tone) 16%, var(--card));
}
.message[data-kind="warning"] { --tone: #d98a0b }
.message[data-kind="error"] { --tone: var(--alarm) }
.message p { max-height: 30vh; padding-block: 2px; overflow-y: auto }
button { flex: none; width: 30px; min-width: 0; height: 30px; min-height: 0 }

/* This shows that a press was heard, even if the words are the same as before. */
@media (prefers-reduced-motion: no-preference) {
  .message { animation: arrive 0.6s }
}
@keyframes arrive { from { background: color-mix(in oklab, var(--tone) 50%, var(--card)) } }

@media (width < 600px), (height <= 500px) {
  .message-line { font-size: 0.76rem; line-height: 1.15 }
  .message, .hint { min-height: 42px; padding-inline: 10px 4px }
}
