.cover {
  fill: none;
  stroke: black;
  stroke-width: 16;
}

/* Its width is twice deep_shadow, and is set in twig_mask.stet. */
.cover.soft {
  stroke-opacity: 0.45;
}

.cover.faint {
  stroke-width: 34;
  stroke-opacity: 0.25;
}

.cover.close {
  stroke-width: 11;
}

.uncover {
  fill: none;
  stroke: white;
  stroke-width: 16;
}
