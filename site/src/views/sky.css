.sky { display: grid; grid-template-columns: clamp(360px, 33%, 420px) minmax(0, 1fr); gap: 24px 40px; align-items: start }
.stack { --gap: 10px; min-width: 0 }
.entries, .look { display: grid; grid-template-columns: repeat(auto-fit, minmax(6.7rem, 1fr)); gap: 10px; margin: 0 }
label { gap: 4px; align-content: start }
input { width: 100%; min-width: 0 }
.why { align-self: center; margin: 0; text-align: center; color: var(--soft) }
.aside { font-size: 0.8rem; color: var(--dim) }

@media (max-width: 1000px) {
  .sky { grid-template-columns: minmax(0, 1fr) }
}

/* Only the list runs on from sheet to sheet. */
@media print {
  .sky { display: block }
  .stack { break-inside: avoid; margin-bottom: 24px }
}
