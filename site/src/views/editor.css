.row { --gap: 0.25rem }
select { width: 100%; min-width: 0 }
