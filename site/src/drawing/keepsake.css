.keepsake { display: block; width: 100%; fill: url(#dye) }

@media (forced-colors: active) {
  .keepsake { fill: var(--thread) }
}
