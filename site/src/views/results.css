.results { position: relative }
.results :global([role="tablist"]) { flex: none; min-height: 40px; margin: 0; padding-inline: 12px }

.results :global([role="tabpanel"]) {
  flex: 1;
  min-height: 0;
  margin: 0;
  padding: 0 12px 12px;
  overflow: auto;
}

.results :global(:is(td, th)) { height: 30px; padding-block: 0; font-size: 13px }
