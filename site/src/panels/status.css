.report {
  display: flex;
  flex-wrap: wrap;
  gap: 4px 16px;
  align-content: start;
  align-items: center;
  justify-content: center;
  min-height: 52px;
  padding-top: 6px;
  line-height: 1.3;
  text-align: center;
}

[role="status"] { font-size: 1.15rem }

@media (max-width: 620px) {
  [role="status"] { font-size: 1rem }
}
