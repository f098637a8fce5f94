import ../code39

// A scanner needs this much blank space at each end.
const margin = 10

pub view Barcode(text: Str) {
  bars = code39.bars(text)
  last = bars.last() else return

  <figure>
    <svg viewBox="0 0 {last.left + last.width + 2 * margin} 34" aria-hidden="true">
      for bar in bars {
        <rect x="{margin + bar.left}" width="{bar.width}" height="34"/>
      }
    </svg>
    <figcaption>{text}</figcaption>
  </figure>
}
