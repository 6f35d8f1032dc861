.roll-call { --gap: 0.5rem }
.alert { display: flex; align-items: center; gap: 0.7rem; text-align: start }
.alert p { display: grid; flex: 1; margin: 0; line-height: 1.3 }
.roll-call button { width: 100%; min-height: 3rem; font-size: 1.05rem }
