@import "stet/look";

@palette { color: #0b7a5c }

:root {
  --font-size: 15px;
  --card-radius: 14px;
  --card-padding: clamp(0.9rem, 2.5vw, 1.4rem);
}

body {
  background: light-dark(#f4f5f1, #0d1210);
  font-variant-numeric: tabular-nums;
}

.page {
  max-width: 88rem;
  margin-inline: auto;
  padding: 0 clamp(0.6rem, 2vw, 1.5rem) 3rem;
}
