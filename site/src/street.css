.street { display: block; width: 100%; height: min(16rem, 39vw) }
.houses { color: #7f93b5; opacity: 0.6 }

.walker { opacity: 0; transition: translate 0.7s ease-in-out, opacity 0.5s }
.walker.here { opacity: 1 }
.walker text { fill: var(--ink); font-size: 14px; font-weight: 700; text-anchor: middle }

.thief, .display { transition: translate 0.8s ease-in-out }
.thief { translate: -22px 80px }
.thief.peeking { translate: -22px -2px }
.display { translate: 24px 18px }
.display.lifted { translate: 4px 12px }
.display.gone { translate: 4px 94px }
