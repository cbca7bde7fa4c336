.progress { display: inline-flex; gap: 0.6rem; align-items: center }
.marks { display: inline-flex; gap: 2px; align-items: center; width: 82px }
.marks i { width: 5px; height: 5px; border-radius: 2px; background: var(--deposit) }
.marks .picked { height: 14px }
.marks .is-upcoming { background: var(--upcoming) }
.marks .is-canceled { background: var(--canceled) }
.marks .is-returned { background: var(--fee) }
