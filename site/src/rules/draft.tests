test "opening a contract and saving it changes nothing" (contract: Contract) {
  expect ContractDraft.of(contract).finish(contract.id) == contract
}
