.toy-picture {
  flex: none;
  width: var(--toy-size, 6rem);
  height: auto;
  overflow: visible;
  stroke: var(--outline);
  stroke-width: 1.8;
  stroke-linecap: round;
  stroke-linejoin: round;
}

.shadow { fill: #8883; stroke: none }
.key { fill-rule: evenodd }
.toy { transform-origin: 62px 92px }

.duck .key-mount { transform: translate(44px, 47px) rotate(68deg) }
.robot .key-mount { transform: translate(34px, 52px) }
.frog .key-mount { transform: translate(42px, 47px) rotate(48deg) }
.car .key-mount { transform: translate(26px, 62px) }
.mouse .key-mount { transform: translate(46px, 45px) rotate(62deg) }
.box .key-mount { transform: translate(36px, 72px) }

@media (prefers-reduced-motion: no-preference) {
  .wound .key, .toy-picture:hover .key { animation: unwind 1.1s linear infinite }
  .wound .toy, .toy-picture:hover .toy { animation: waddle 0.55s ease-in-out infinite alternate }
}

@keyframes unwind { 50% { transform: scaleY(-1) } }
@keyframes waddle { from { transform: rotate(-2.5deg) } to { transform: translateY(-2px) rotate(2.5deg) } }
