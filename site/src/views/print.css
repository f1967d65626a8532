.print { --gap: 1.25rem }

.cards {
  display: grid;
  grid-template-columns: repeat(auto-fill, minmax(min(19rem, 100%), 1fr));
  gap: 1.25rem;
}

figure { display: grid; grid-template-rows: 1fr auto; gap: 0.5rem; margin: 0 }
figcaption { display: flex; justify-content: space-between; gap: 1rem }

.to-confirm ul { width: 100%; margin: 0; padding-inline-start: 1.2rem }
.errands ul { margin: 0.5rem 0 0; padding-inline-start: 1.2rem }

.paper { display: none }

@media print {
  .paper { --paper: #fff; --paper-shadow: none; display: grid; grid-template-columns: 1fr 1fr }

  .cutout {
    display: grid;
    grid-template-rows: 1fr auto;
    min-height: 61mm;
    margin: 0 -1px -1px 0;
    padding: 2mm 2mm 1mm;
    border: 1px dashed #999;
    break-inside: avoid;
  }

  .cutout small { color: #555; font: 7pt var(--font-ticket); text-align: center }
}
