.clock {
  display: block;
  width: 100%;
  stroke-linecap: round;
  stroke-linejoin: round;
}

.apple, .leaf, .petal, .dial, .pin { stroke: var(--outline); stroke-width: 3; }
.apple { fill: #f4514f; }
.leaf { fill: #5fca6a; }
.stalk { fill: none; stroke: #6d4325; stroke-width: 8; }
.shine { fill: none; stroke: #ffb3ac; stroke-width: 6; }
.dial { fill: #fffaf0; }

text {
  fill: var(--outline);
  font-size: 15px;
  font-weight: 800;
  text-anchor: middle;
  dominant-baseline: central;
}

.cheek { fill: #ffd0c7; }
.eye { fill: #8a6f63; }
.mouth { fill: none; stroke: #8a6f63; stroke-width: 3.5; }

/* At a stop, the children's hands whirl on through their queues. */
.hand { stroke: var(--outline); transition: rotate 1.1s ease-out; }
.hour { stroke-width: 8; }
.minute { stroke-width: 5; }
.second { stroke: var(--hand); stroke-width: 2.2; }
.pin { fill: var(--hand); }
