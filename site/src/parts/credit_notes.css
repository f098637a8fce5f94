.credit-notes { margin-bottom: 2rem }
h2 { margin: 0; outline: none }

/* They aren't printed with the labels. */
@media print {
  .credit-notes { display: none }
}
