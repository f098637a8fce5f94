footer { justify-content: center; margin-top: 3rem; font-size: 0.8rem; text-align: center }
footer button { font-size: inherit }

@media print {
  footer { display: none }
}
