.trimming { opacity: 0.5 }
.flag { animation: appear 0.4s backwards }
