@media print {
  .buttons { display: none }
}
