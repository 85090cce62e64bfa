.picture {
  display: block;
  width: 100%;
  height: auto;
  border-radius: 0.5rem;
  --wall: #ece7dc;
  --cover: #9aa7a6;
}

.picture[data-grade="superior"] { --wall: #dfe8dc; --cover: #5f9479 }
.picture[data-grade="deluxe"] { --wall: #f3e0cb; --cover: #1f7583 }
.picture[data-grade="junior_suite"] { --wall: #e6dbe8; --cover: #7a4f8a }
.picture[data-grade="suite"] { --wall: #ecd3cf; --cover: #962f42 }

.wall { fill: var(--wall) }
.floor { fill: #c9a57b }
.skirting { fill: #fffaf0 }

.doubt rect { fill: #fff6dfd9; stroke: #b4740a; stroke-width: 1.5; stroke-dasharray: 5 4 }
.doubt text { fill: #96600a; font: 700 18px var(--font-heading); text-anchor: middle }

@media (prefers-color-scheme: dark) {
  .picture { filter: brightness(0.88) }
}
