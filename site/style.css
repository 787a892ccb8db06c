@import "stet/look";

@palette { color: #0f6288; gray: warm }

:root {
  --radius: 10px;
  --background: light-dark(#faf7f1, #14181b);
  --card: light-dark(#fff, #1c2226);
  --well: light-dark(#f1ece1, #101417);
  --navy: #0d2c3d;
  --crane-yellow: #ffc233;
}

.shell > header { background: var(--navy); }
main.flow { max-width: 84rem; }
h1 { font-size: 1.75rem; letter-spacing: -0.02em; }
