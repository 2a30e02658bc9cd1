.shade { fill: var(--cloth); opacity: 0.62; pointer-events: none }
.spelled { --square: #fffaf0; --square-ink: #1b2038; --square-edge: #1b2038 }
