// Fixed images, for tests that give a report's exact numbers.

pub const letters = """
  g7DfaPuYzO5ZlzlwMlrsRNeOQvteq8W07P2qBGokU4v1w8ozDyk3YDx6VYuN1hX24m3XduEqHgrWAyKfWlrLefZPNJVXGAeF
  onchtLOWGQfIbLOhNivCaibaOvOxGsGy0EDn00yDl5ErpMbESYqOQLJjnxVQQogYftFBiQqCViqTMBr8wp7KHA1PH3bVmDiP
  01s3kjzLtnqw3LmNyqRs0rm1ggoqAfaDcWViazQLntK3rIzhPfI9Aq4e0m6yHKuPmjfNkPv2AyT3iSdlaKC7TGvmlWsgnDmT
  pevmglEKjYTHiFeyp70GOI8d30D7jkDEmP9fnT7KPs5H9eo9nKRDZb2kyULKsCW5WdSm4yPkKLmqfqcBj23MrrAPEsikj4QO
  R5bdc52kSOJZYG1PgHZWjqFlPExTMmuP9Vl2tXQTCxdewqDD8Ccv5UkAXGn8MDOAwFCrQxvLhRfcf6hC0CfQHmFWE9Ra4eH8
  ltMOWYrz7Z45tt5yexIJ1Bwz4792zTqc4i6FwQKfxLM55aZZGQBiZbgQgHJilHpFROhFLZgxMbyGTaVFk1wSSZ0X0Cxi4E7M
  GmFl4JJ5BP8hbDVHDUTRQ5H0
  """.replace("\n", "")

// Spells out hex digits as 0s and 1s.
pub fn binary(hex: Str) -> List<u8> {
  hex.replace("\n", "").bytes.flat_map(digit => {
    value = digit.to_digit(16) else panic("that isn't hex")
    copy Int(value).to_radix(2, 4).bytes
  })
}

pub const flag_bits = """
  5de77bcdde03c1a983304db1883fd31827b7dd0c1c7695d9887aa6a47e9fba8c77d9ed91546dab384a23e6896b751f72
  4bd43679cac86b27b538b7f4e5cb89e34c0d48f951c2147122d89727008fa1f53111d0718fdfa74e17394a1b5a59bdc7
  683d30d22ab610f816c36cb71cc05f53ba5fa6cee2e570214d63eb3cb2
  """

pub const random_bits = """
  145817df1b63a1206376b174dfb4787906b304738100aaba237845b95008024030fbbd58a4d748b6aea6dccc6509e2cd
  9987abd5915795e3cd827b7adf59430c9499b51fe458aefbfd58d85084baa9cb2202a4f03af17fa6ede4ecb5a781e365
  85d521d32a18c4df744153aa2b8edc35c726ad40308bcd2596b0061545c4335deaa30e324b153cd7e4d3e86e39696dff
  bd66a3fec39f3a748a583201c992c5017cbc19de6baa0b36cba194464be9d652553c82b5f2911c98b14cb199f0dbab05
  8ed613a0cc94d1b5d3ec4ee04d1464a4645a758d49372c36687f711d858eef21f1e1f6c8680453727cd80f5bea90185b
  a19cb2f9b5315414de02228344c3affdc607dedcf8913d6f7b0de27b4777d24f9f385e049a98dfb7876a6b3842282170
  6b8b44e474e3449eca30b52d06c6c020b4021a70212c35b5c8af9d9f4ed6174f9075bfb8eb22adf50aeeefe69df678a3
  fcca3416d2a25a5710e9ceba5128adc6a773674111e1872b3080a328281c2241f603813bb2e5643c84596c4608e7ae47
  0626159e186c6b9acc3d1488f333895a299919c5d5a1e9889cc94b5ad72bb4cf88dfd3472300201bf945c3943305c146
  1faa12e3afe50ac88a3c9ce29b514bfe21f953d8449ffce19930d5d21042b51205a9661f22bfa1afa7c7547eef6bd011
  827101215fa0ab628ded3da5c376677e26b06c3162ceb4cfb59eabe4c808ad807958db805c427c41568e9144724bb381
  73a302376124175b4cddeefa75db959f46464f6ac08651e355f333605f967d6aa8f296c134e6e0414660732af330fb39
  45ddb1789705894d280dad42c5edec466595d0b0acfabe67944e36801e989d7cd7b705b2677d60fe061d56c63322bc6d
  3ff00dc24d17ca43dbb566d75ada42a3ad8594a2266e416d3022ccf5e7b97e2796fcaeb0df8bcfe863c0b30dea69cd3e
  5e3aadace634ff2bb4b37bb900f19342b75891a7f2303da82ecacb8c0a2366524b3adeae41c7c59318d54d52f712fad6
  6348ee0a76e786e41b2419659ad93872edd7e49410139daa7a4dbeaa0b9e
  """
