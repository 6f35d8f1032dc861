.card { padding: 0.35rem 1rem }
.drivers { margin: 0; padding: 0; list-style: none }
.drivers li { display: flex; align-items: center; gap: 0.7rem; padding-block: 0.35rem }
.drivers li + li { border-top: 1px solid var(--border) }

.who { display: grid; flex: 1; min-width: 0; line-height: 1.25 }
.who strong { overflow: hidden; text-overflow: ellipsis; white-space: nowrap }
.state { color: var(--muted-foreground) }

.signal { display: flex; align-items: center; gap: 0.25rem; padding: 0.15rem 0.6rem; border-radius: 1rem; background: var(--asphalt); color: var(--amber); font-size: 0.8rem; font-weight: 650; white-space: nowrap }

.fibs { display: flex; gap: 0.2rem }
.token { display: grid; place-items: center; width: 1.6rem; height: 1.6rem; border-radius: 50%; background: var(--fib); color: white }
.token.spent { border: 1px dashed var(--muted-foreground); background: none }

.rivals { display: none; gap: 0.2rem; margin: 0; padding: 0; list-style: none; font-size: 0.65rem }
.rivals li { display: grid; flex: 1 1 0; grid-template-columns: auto 1fr; align-items: center; gap: 0 0.15rem; min-width: 0; margin: 0 }
.rivals small { grid-column: span 2; overflow: hidden; font-size: 0.75rem; font-weight: 600; line-height: 1.25; text-overflow: ellipsis; white-space: nowrap }
.rivals .fibs { gap: 0.1rem }
.rivals .token { width: 0.95rem; height: 0.95rem }

/* On any other screen, the list of drivers is in sight. */
@container small-screen (width > 0) {
  .rivals { display: flex }
}
