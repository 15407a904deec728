.badge { align-self: center; }

@media (width >= 48rem) {
  .badge { display: none; }
}
