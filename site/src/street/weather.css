.tarmac { fill: #0f0d1b; fill-opacity: 0.78; fill-rule: evenodd; }
.water { fill: #6f6cff; fill-opacity: 0.07; stroke: #8d8ae0; stroke-opacity: 0.16; }

.rain { position: absolute; bottom: 0; width: 100%; height: 200%; animation: fall 0.8s linear infinite; }
.rain path { stroke: #b9c4ff; stroke-opacity: 0.2; }

.ripple {
  position: absolute;
  width: 3%;
  height: 2%;
  border: 1px solid #c5ccff66;
  border-radius: 50%;
  animation: spread 1.7s ease-out infinite;
}

@keyframes fall { to { transform: translateY(50%); } }
@keyframes spread { from { transform: scale(0.1); } to { opacity: 0; } }

@media (prefers-reduced-motion: reduce) {
  .rain, .ripple { animation: none; }
}
