/* Ten columns only fit if they're set closely. */
@media (width >= 40rem) {
  .statements :global(:is(th, td):not(:first-child)) { padding-left: 0; }
}

@media (width >= 54rem) {
  .statements :global(td) { min-width: 4.2rem; }
}

.name { display: inline-flex; vertical-align: middle; align-items: center; gap: 0.55rem; }
.balance { display: inline-flex; vertical-align: middle; align-items: center; gap: 0.4rem; }
.balance strong { min-width: 3.2rem; }

.track {
  position: relative;
  width: 6rem;
  height: 1.1rem;
  background: linear-gradient(var(--input), var(--input)) center / 1px 100% no-repeat;
}

.bar { position: absolute; inset: 0.25rem auto 0.25rem 50%; background: var(--partner); transition: width 0.15s; }
.bar.owing { left: auto; right: 50%; }

@media (width < 54rem) {
  .track { display: none; }
}

.zero-sum { flex: 1 1 20rem; }

@media print {
  .buttons { display: none; }
}
