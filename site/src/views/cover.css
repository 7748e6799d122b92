/* Everything is sized in ems of the cover's width, which a parent sets with --cover-width. */
.cover {
  font-size: var(--cover-width, 5rem);
  flex: none;
  width: 1em;
  height: 1.46em;
  padding: 0.06em 0.06em 0.06em 0.11em;
  border-radius: 2px 4px 4px 2px;
  background-image: linear-gradient(90deg, #0005, #fff3 4%, #0003 7%, transparent 10%);
  box-shadow: 1px 2px 4px #0004;
  color: #f6e7bd;
}

.stamp {
  display: flex;
  flex-direction: column;
  align-items: center;
  justify-content: center;
  gap: 0.1em;
  height: 100%;
  padding: 0.03em;
  border: 1px solid #f6e7bd66;
}

.stamp :global(svg) { width: 0.38em; height: 0.38em; stroke-width: 1.25; color: #efc96f }
span { font: 600 0.125em/1.15 var(--font-heading); text-align: center }
