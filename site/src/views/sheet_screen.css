.clock-bar {
  position: sticky;
  top: 0;
  z-index: 5;
  display: flex;
  align-items: center;
  justify-content: space-between;
  gap: 0.75rem;
  padding: 0.55rem max(clamp(0.75rem, 3vw, 2rem), 50vw - 37rem);
  background: #1d2733;
  color: #fff;
  font-size: 0.9rem;
}

.clock-bar.practice {
  border-bottom: 5px solid;
  border-image: repeating-linear-gradient(-45deg, #201a05 0 8px, #f5c842 8px 16px) 5;
  background: #f5c842;
  color: #201a05;
}

.clock-bar a { display: flex; align-items: center; gap: 0.35rem; color: inherit }
.clock-bar a, .time { white-space: nowrap }
.clock-bar p { display: flex; flex-wrap: wrap; justify-content: center; gap: 0 0.75rem; margin: 0; text-align: center }
.clock-bar strong { letter-spacing: 0.08em; text-transform: uppercase }

@media (max-width: 40rem) {
  .clock-bar { font-size: 0.75rem; line-height: 1.25 }
}

.bench { display: grid; grid-template-columns: minmax(0, 1.15fr) minmax(0, 1fr); align-items: start; gap: 1.25rem }
.bench[hidden] { display: none }

@media (max-width: 60rem) {
  .bench { grid-template-columns: minmax(0, 1fr) }
}

main { scroll-margin-top: 5rem }
.tab-bar { display: flex; flex-wrap: wrap; align-items: center; justify-content: space-between; gap: 0.5rem; margin-block: -0.6rem -0.4rem }
.pages { display: grid; grid-template-columns: minmax(0, 1fr); gap: 1.25rem; margin: 0; padding: 0; outline: none }

@media print {
  .clock-bar, .tab-bar { display: none }
  .pages { display: block }
}
