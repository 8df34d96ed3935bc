@media (prefers-reduced-motion: no-preference) {
  .handed-over { animation: hand-over 0.8s 1s ease-in-out backwards; }
}

@keyframes hand-over { from { transform: translate(-2px, -27px); } }
