.confirm-buttons { flex-wrap: wrap }
.save { margin-inline-end: auto }

@media (width < 30rem) {
  .save { flex-basis: 100% }
}
