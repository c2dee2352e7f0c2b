.about { --gap: 40px; align-items: start }
.about p { margin: 8px 0 }

@media print {
  .keys { display: none }
}
