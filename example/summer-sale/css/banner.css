.banner { display: block; width: 300px; height: 250px; background: url(../img/beach.svg) }

@media (min-resolution: 2dppx) {
  .banner { background-image: url(../img/beach-2x.svg) }
}
