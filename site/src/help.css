p { margin: 0.6rem 0 0; color: inherit; font-size: 1rem; line-height: 1.3; }
p + h2 { margin-top: 1.2rem; }
