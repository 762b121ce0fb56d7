.legend { display: flex; flex-wrap: wrap; justify-content: center; gap: .25rem 1.1rem; margin: 0; padding: 0; font-size: .85rem }
.hint { margin: 0; text-align: center; font-size: .85rem }
