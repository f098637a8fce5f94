ol, ul { margin: 0; padding: 0; list-style: none }

.boxes { display: grid; grid-template-columns: repeat(auto-fill, minmax(15.5rem, 1fr)); gap: 1.5rem 1rem }
.box { display: grid; grid-template-rows: auto 1fr; gap: 0.5rem }
.picture { width: 10rem; margin: auto }

.label {
  display: flex;
  flex-direction: column;
  overflow: hidden;
  border: 2px solid var(--kind);
  border-radius: var(--radius);
  background: var(--card);
}

h3 {
  display: flex;
  align-items: center;
  gap: 0.5rem;
  margin: 0;
  padding: 0.5rem 0.85rem;
  background: var(--kind);
  color: var(--card);
  font-size: 1.15rem;
  font-weight: 700;
  letter-spacing: 0.05em;
  text-transform: uppercase;
}

.place, .continued { margin: 0.6rem 0.85rem 0; font-weight: 700 }
.handling { margin: 0 0.85rem 0.6rem; color: var(--kind); font-size: 0.85rem }

/* A joined box has a heading for each kind. */
h4 {
  display: flex;
  align-items: center;
  gap: 0.4rem;
  margin: 0.6rem 0 0;
  padding: 0.5rem 0.85rem 0;
  border-top: 2px solid;
  color: var(--kind);
  font-size: 1rem;
  font-weight: 700;
  letter-spacing: 0.05em;
  text-transform: uppercase;
}

.contents { padding: 0.35rem 0.85rem; border-top: 1px solid var(--border) }
.contents li { display: grid; grid-template-columns: 2.4rem 1fr; padding: 0.3rem 0 }

.route { margin: auto 0 0; padding: 0.5rem 0.85rem; border-top: 1px solid var(--border); font-size: 0.8rem }

.runs-on { margin: 0 0.85rem 0.5rem; font-size: 0.8rem; font-weight: 700 }
.further h4 { padding-bottom: 0.5rem }

/* A line that runs on is drawn twice. A screen shows the label's copy, and paper the further card's. */
@media screen {
  .runs-on, .further { display: none }
}

@media print {
  .contents .screen-only { display: none }
}

/* A label has to read well from a black-and-white printer that leaves out backgrounds. */
@media print {
  .boxes { grid-template-columns: 1fr 1fr; break-after: page }
  .box, .further { display: block; break-inside: avoid }
  .picture { display: none }
  h3 { border-bottom: 4px solid; background: none; color: var(--kind); font-size: 1.6rem }
}

/* A full label is as tall as a sideways sheet, and this lets it fit there below the page's heading. */
@media print and (orientation: landscape) {
  .label { zoom: 0.75 }
}
