/* A row starts at the right, so that's where a narrow screen starts too. */
.fabric { direction: rtl; overflow: auto hidden; scrollbar-color: #6a7199 transparent }

svg {
  direction: ltr;
  display: block;
  width: 100%;
  max-height: 310px;
  overflow: visible;
  user-select: none;
  -webkit-tap-highlight-color: transparent;
}
