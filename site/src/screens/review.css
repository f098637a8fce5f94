.fewer-boxes { display: flex; flex-wrap: wrap; align-items: center; gap: 0.15rem 0.75rem }
.fewer-boxes small { flex-basis: 100% }
