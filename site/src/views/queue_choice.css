label { display: flex; align-items: center; gap: 0.6rem; margin: 0 }
select { width: auto; min-width: 0; text-overflow: ellipsis }
