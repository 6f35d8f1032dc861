h1 { font-size: clamp(2.1rem, 5vw, 3.2rem); line-height: 1.1 }
p { max-width: 32rem; margin-top: 0.6rem; font-size: 1.1rem }
