.ending { display: grid; gap: var(--air); text-align: center }
h2 { margin: 0; font-size: 1.5rem }

.stars { display: grid; grid-template-columns: repeat(3, 1fr); margin: 0; padding: 0; list-style: none }
.stars li { display: grid; margin: 0; font-size: 0.8rem; color: var(--faded) }
.stars b { font-size: 2.8rem; font-weight: normal; line-height: 1.1 }
.stars .earned { color: var(--cream) }
.stars .earned b { color: var(--gold); text-shadow: 0 0 20px #f2bd5288; animation: pop 0.5s backwards }
.stars li:nth-child(2) b { animation-delay: 0.3s }
.stars li:nth-child(3) b { animation-delay: 0.6s }

@keyframes pop {
  from { transform: scale(0) rotate(-90deg) }
  70% { transform: scale(1.25) }
}

.haul { margin: 0 }

.verse { margin: 0; color: var(--faded) }
.verse q { display: block; font: italic 1.15rem/1.35 var(--font-heading); color: var(--cream); text-wrap: balance }

.onward { display: flex; justify-content: center; gap: 0.5rem }

/* A touch screen's larger text would push the buttons below the ending off a small phone. */
@media (max-width: 50rem), (max-height: 34rem) {
  .ending { font-size: 0.875rem }
  .verse q { font-size: 1rem }
}

/* Large text on a phone. */
@media (width < 20rem) {
  .onward { flex-wrap: wrap }
}
