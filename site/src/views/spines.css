.holdings { display: flex; flex-wrap: wrap; align-items: end; gap: 0.2rem 0.6rem }
.plank { display: flex; align-items: end; gap: 2px; padding: 0 5px; border-bottom: 3px solid var(--wood) }

.spine {
  --band: #fff9;
  width: 8px;
  height: 21px;
  border-radius: 2px 2px 0 0;
  background-image: linear-gradient(transparent 4px, var(--band) 4px 5px, transparent 5px 7px, var(--band) 7px 8px, transparent 8px);
}

.hardback { width: 10px; height: 25px }
.large_print { width: 11px; height: 28px }
.audiobook { height: 15px }
.omnibus { width: 20px }
.ready { background-color: var(--ready) }
.waiting { background-color: var(--waiting-fill) }
.unticked { --band: var(--unsuitable); border: 1px solid var(--unsuitable) }

.legend { display: flex; flex-wrap: wrap; gap: 0.2rem 0.9rem; font-size: 0.8rem }
.legend > span { display: flex; align-items: center; gap: 0.3rem }
.legend .spine { height: 16px }
