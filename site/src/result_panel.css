.result { position: relative; overflow: hidden; padding-top: 2.5rem; text-align: center }

/* A checkered flag runs along the top. */
.result::before { content: ""; position: absolute; inset: 0 0 auto; height: 20px; background: repeating-conic-gradient(var(--ink) 0 25%, white 0 50%) 0 0 / 20px 20px }

.emblem { width: 4rem; height: 4rem; margin-inline: auto; padding: 0.9rem; border-radius: 50%; background: var(--yellow); color: var(--ink); overflow: visible }
h2 { font-size: 1.8rem; overflow-wrap: anywhere }
.row { justify-content: center }

/* A cup's result has much more to show. */
.in-cup { --gap: 0.75rem; padding-inline: 1rem }
.in-cup h2 { font-size: 1.4rem }
.in-cup .emblem { width: 3rem; height: 3rem; padding: 0.7rem }
