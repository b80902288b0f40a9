.mark { fill: var(--tone); stroke: var(--paper); stroke-width: 1.2; }
.joint-icon { display: inline-block; flex: none; width: 16px; height: 16px; vertical-align: -3px; }
