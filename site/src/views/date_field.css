.date { display: flex; flex-wrap: wrap; align-items: center; gap: 4px 10px; padding: 0 16px 6px }
.date label { display: flex; align-items: center; gap: 10px; margin: 0 }
.date input { width: auto }
.date-name { font-weight: 600 }

@media (width < 820px) {
  .date { padding-inline: 12px }
}
