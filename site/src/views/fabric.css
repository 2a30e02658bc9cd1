/* A row starts at the right, so that's where a narrow screen starts too. */
.fabric { direction: rtl; overflow: auto hidden; scrollbar-color: #6a7199 transparent }

svg {
  direction: ltr;
  display: block;
  width: 100%;
  max-height: 320px;
  overflow: visible;
  user-select: none;
  -webkit-tap-highlight-color: transparent;
}

.swipe {
  display: none;
  margin: 0;
  padding: 0.25rem 1rem 0.4rem;
  font-size: 0.8rem;
  text-align: right;
  color: #b9bfde;
}

@media (max-width: 860px) {
  .swipe { display: block }
}
