@import "stet/look";

@palette { color: #9c3552; gray: warm }

:root {
  --font-heading: "Iowan Old Style", "Palatino Linotype", Palatino, Georgia, "Liberation Serif", serif;
  --cloth: #1b2038;
  --yarn: #f3e3c4;
}

.cloth { background: var(--cloth); color: #f4efe6; border-radius: 16px; overflow: hidden }
