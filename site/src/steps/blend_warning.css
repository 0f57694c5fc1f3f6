.blend-warning { margin-block: 0.3rem; text-align: start; }

@media print {
  .blend-warning { font-weight: 700; }
}
