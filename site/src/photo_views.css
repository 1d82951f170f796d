.photographs { display: grid; grid-template-columns: repeat(2, minmax(0, 1fr)); gap: 1rem; align-items: start }
figure { margin: 0 }
figcaption { display: flex; justify-content: space-between; align-items: center; min-height: 2.25rem; color: var(--muted-foreground) }
.photo { position: relative; width: 100%; aspect-ratio: 3 / 4; border-radius: var(--radius); overflow: hidden; background: #26231f }
.blank { display: grid; place-content: center; justify-items: center; gap: .5rem; box-sizing: border-box; min-height: 11rem; margin: 0; padding: .75rem; border: 1px dashed var(--input); border-radius: var(--radius); color: var(--muted-foreground); text-align: center }
