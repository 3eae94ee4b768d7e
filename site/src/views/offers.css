/* There are eight columns, and the total mustn't be pushed out of sight. */
@media (44rem <= width < 86rem) {
  section :global(:is(td, th)) { padding-inline: 0.3rem; font-size: 0.85rem }
  .working { display: block }
}

/* The month's bill is the sum of the two columns before it. */
@media (44rem <= width < 50rem), (66rem <= width < 74rem) {
  section :global(:is(td, th):nth-child(5)) { display: none }
}
