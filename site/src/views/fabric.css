/* A row starts at the right, so that's where a narrow screen starts too. */
.fabric { direction: rtl; overflow: auto hidden; scrollbar-color: #6a7199 transparent }

svg {
  direction: ltr;
  display: block;
  width: 100%;
  max-height: 320px;
  overflow: visible;
  user-select: none;
  -webkit-tap-highlight-color: transparent;
}

.row-number { fill: var(--pin); font-size: 22px; font-weight: 700; text-anchor: middle }

.swipe {
  display: none;
  margin: 0;
  padding: 0.25rem 1rem 0.4rem;
  font-size: 0.8rem;
  text-align: right;
  color: #b9bfde;
}

/* The cue shows just when the row scrolls. A container query can't read a variable, so the row's
   least width comes as the font size of .room, which is the query's 1em. */
.room { container-type: inline-size }

@container (width < 1em) {
  .swipe { display: block }
}
